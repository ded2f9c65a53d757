{
  "today": "2027-01-31",
  "overlap_days": 30,
  "carriers": {
    "Alpenlicht": { "waiver": { "min_value_percent": 100 } }
  },
  "links": {
    "GVA-MIL": {
      "carrier": "Alpenlicht", "monthly_charge": 3000, "term_end": "2028-04-30",
      "notice_days": 30, "replaced_by": ["GVA-VIE"]
    },
    "MIL-VIE": {
      "carrier": "Alpenlicht", "monthly_charge": 1000, "term_end": "2028-04-30",
      "notice_days": 60, "replaced_by": ["GVA-VIE"]
    }
  },
  "orders": {
    "GVA-VIE": { "carrier": "Alpenlicht", "value": 50000, "live_on": "2027-04-01" }
  }
}
