{
  "type": "compare",
  "id": "acme",
  "forecast": {
    "interval_minutes": 60,
    "demand": [
      {"skill": "billing", "calls": [60, 110, 120, 70], "handle_seconds": 180, "patience_seconds": 120},
      {"skill": "tech", "calls": [20, 35, 40, 30], "handle_seconds": 420, "patience_seconds": 240}
    ]
  },
  "teams": [
    {"name": "clerks", "skills": ["billing"]},
    {"name": "seniors", "skills": ["billing", "tech"]}
  ],
  "rosters": [
    {"name": "lean", "headcounts": [
      {"team": "clerks", "agents": [4, 4, 4, 4]},
      {"team": "seniors", "agents": [4, 4, 4, 4]}
    ]},
    {"name": "peak cover", "headcounts": [
      {"team": "clerks", "agents": [4, 4, 4, 4]},
      {"team": "seniors", "agents": [5, 8, 8, 5]}
    ]},
    {"name": "generous", "headcounts": [
      {"team": "clerks", "agents": [7, 7, 7, 7]},
      {"team": "seniors", "agents": [8, 8, 8, 8]}
    ]}
  ],
  "target": {"share": 0.8, "within_seconds": 20}
}
