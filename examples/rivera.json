{
  "claimant": "Rivera",
  "defendants": ["City", "Acme Paving", "Bolt Electric"],
  "original": {
    "damages": [
      {"category": "medical costs", "amount": 400000, "interest_from": "2022-03-14"},
      {"category": "pain and suffering", "amount": 1600000, "interest_from": "2024-06-03"}
    ],
    "fault": {"City": 60, "Acme Paving": 15, "Bolt Electric": 10, "Dunn": 10, "Rivera": 5}
  },
  "revised": {
    "damages": [
      {"category": "medical costs", "amount": 400000, "interest_from": "2022-03-14"},
      {"category": "pain and suffering", "amount": 900000, "interest_from": "2024-06-03"}
    ],
    "fault": {"City": 35, "Acme Paving": 35, "Bolt Electric": 15, "Dunn": 10, "Rivera": 5}
  },
  "settlements": [{"party": "Dunn", "amount": 100000}],
  "payments": [
    {"date": "2024-09-03", "from": "City", "to": "Rivera", "amount": 800000},
    {"date": "2025-02-10", "from": "Acme Paving", "to": "City", "amount": 25000}
  ],
  "rates": [
    {"from": "2022-01-01", "percent": 4.25},
    {"from": "2024-06-03", "percent": 7}
  ],
  "rules": {
    "liability": "joint",
    "liability_by_category": {"pain and suffering": {"joint_above": 50}},
    "settlement_credit": "fault_share"
  }
}
