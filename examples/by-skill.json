{
  "type": "compare",
  "id": "acme",
  "forecast": {
    "interval_minutes": 60,
    "demand": [
      {"skill": "billing", "calls": [60, 110, 120, 70], "handle_seconds": 180, "patience_seconds": 120},
      {"skill": "tech", "calls": [20, 35, 40, 30], "handle_seconds": 420, "patience_seconds": 240}
    ]
  },
  "teams": [
    {"name": "clerks", "skills": ["billing"]},
    {"name": "seniors", "skills": ["billing", "tech"]}
  ],
  "rosters": [
    {"name": "lean", "shifts": [
      {"team": "clerks", "agents": 4, "start_minute": 0, "end_minute": 240},
      {"team": "seniors", "agents": 4, "start_minute": 0, "end_minute": 240}
    ]},
    {"name": "peak cover", "shifts": [
      {"team": "clerks", "agents": 4, "start_minute": 0, "end_minute": 240},
      {"team": "seniors", "agents": 5, "start_minute": 0, "end_minute": 240},
      {"team": "seniors", "agents": 3, "start_minute": 60, "end_minute": 180}
    ]},
    {"name": "generous", "shifts": [
      {"team": "clerks", "agents": 7, "start_minute": 0, "end_minute": 240},
      {"team": "seniors", "agents": 8, "start_minute": 0, "end_minute": 240}
    ]}
  ],
  "target": {"share": 0.8, "within_seconds": 20},
  "skill_targets": [{"skill": "tech", "share": 0.8, "within_seconds": 20}],
  "period_minutes": 120
}
