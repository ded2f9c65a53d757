{
  "today": "2027-01-31",
  "overlap_days": 30,
  "carriers": {
    "Alpenlicht": {
      "waiver": {
        "min_value_percent": 100,
        "window_days": 90,
        "valid_from": "2027-01-01",
        "valid_until": "2027-12-31"
      }
    },
    "Nordfiber": {}
  },
  "links": {
    "GVA-MIL-10G": {
      "carrier": "Alpenlicht",
      "monthly_charge": 4000,
      "term_end": "2029-04-30",
      "notice_days": 60,
      "replaced_by": ["GVA-MIL-400G"]
    },
    "MIL-VIE-100G": {
      "carrier": "Alpenlicht",
      "monthly_charge": 9000,
      "term_end": "2029-06-30",
      "notice_days": 90,
      "exit_fee_percent": 75,
      "replaced_by": ["MIL-VIE-400G"]
    },
    "HAM-CPH-10G": {
      "carrier": "Nordfiber",
      "monthly_charge": 2500.50,
      "term_end": "2028-05-31",
      "notice_days": 30,
      "exit_fee_percent": 50,
      "overlap_days": 14,
      "needed_until": "2027-05-31",
      "replaced_by": ["HAM-CPH-400G"]
    }
  },
  "orders": {
    "GVA-MIL-400G": { "carrier": "Alpenlicht", "value": 240000, "live_on": "2027-04-01" },
    "MIL-VIE-400G": { "carrier": "Alpenlicht", "value": 120000, "live_on": "2027-06-01" },
    "HAM-CPH-400G": { "carrier": "Nordfiber", "value": 150000, "live_on": "2027-05-01" }
  }
}
