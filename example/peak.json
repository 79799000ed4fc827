{
  "speed": {"from": 40, "to": 120, "coarse_step": 16, "fine_step": 2},
  "grip": {"from": 0.5, "to": 0.9, "coarse_step": 0.2, "fine_step": 0.025},
  "reaction": {"from": 0.6, "to": 1.8, "coarse_step": 0.4, "fine_step": 0.05},
  "evidence": [
    {"name": "skid_m", "measured": 29, "tolerance": 0.5},
    {"name": "rest_m", "measured": 40, "tolerance": 2}
  ],
  "budget": 3000,
  "timeout_seconds": 10
}
