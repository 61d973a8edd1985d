{
  "claimant": "Rivera",
  "defendants": ["City", "Acme"],
  "original": {
    "damages": [{"category": "injury", "amount": 1000000, "interest_from": "2021-01-01"}],
    "fault": {"City": 80, "Acme": 20}
  },
  "revised": {
    "damages": [{"category": "injury", "amount": 600000, "interest_from": "2021-01-01"}],
    "fault": {"City": 50, "Acme": 50}
  },
  "payments": [{"date": "2022-01-01", "from": "City", "to": "Rivera", "amount": 550000}],
  "rates": [{"from": "2021-01-01", "percent": 10}],
  "rules": {"liability": "joint", "settlement_credit": "fault_share"}
}
