{
  "exits": [
    {
      "link": "GVA-MIL-10G",
      "notice_on": "2027-05-01",
      "last_day": "2027-06-30",
      "excused_by": "MIL-VIE-400G",
      "rent": 20000.00,
      "double_running": 12000.00,
      "exit_fee": 0.00
    },
    {
      "link": "MIL-VIE-100G",
      "notice_on": "2027-04-01",
      "last_day": "2027-06-30",
      "excused_by": "GVA-MIL-400G",
      "rent": 45000.00,
      "double_running": 27000.00,
      "exit_fee": 0.00
    },
    {
      "link": "HAM-CPH-10G",
      "notice_on": "2027-05-01",
      "last_day": "2027-05-31",
      "rent": 10002.00,
      "double_running": 2500.50,
      "exit_fee": 15003.00
    }
  ],
  "totals": {
    "rent": 75002.00,
    "double_running": 41500.50,
    "exit_fees": 15003.00,
    "cost": 90005.00
  },
  "without_waivers": {
    "rent": 67002.00,
    "double_running": 15500.50,
    "exit_fees": 273003.00,
    "cost": 340005.00
  },
  "saving": 250000.00
}
