{
  "claimant": "Rivera",
  "defendants": ["City"],
  "original": {
    "damages": [{"category": "injury", "amount": 1000000, "interest_from": "2021-01-01"}],
    "fault": {"City": 100},
    "entry": {"date": "2022-01-01", "percent": 5}
  },
  "revised": {
    "damages": [{"category": "injury", "amount": 600000, "interest_from": "2021-01-01"}],
    "fault": {"City": 100},
    "entry": {"date": "2023-01-01", "percent": 4}
  },
  "rates": [{"from": "2021-01-01", "percent": 10}],
  "rules": {"liability": "several", "settlement_credit": "fault_share", "add_interest": "at_entry"}
}
