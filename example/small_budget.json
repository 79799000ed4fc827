{
  "speed": {"from": 40, "to": 120, "coarse_step": 16, "fine_step": 2},
  "grip": {"from": 0.5, "to": 0.9, "coarse_step": 0.2, "fine_step": 0.025},
  "reaction": {"from": 0.6, "to": 1.8, "coarse_step": 0.4, "fine_step": 0.05},
  "evidence": [
    {"name": "skid_m", "measured": 17, "tolerance": 1.5},
    {"name": "rest_m", "measured": 39, "tolerance": 1}
  ],
  "budget": 300,
  "timeout_seconds": 10
}
