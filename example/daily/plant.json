{
  "time_zone": "America/Chicago",
  "required_credit": 1.5,
  "stale_after_seconds": {
    "flow": 86400, "level": 86400, "temperature": 86400, "ph": 86400, "residual": 86400
  },
  "basins": [
    {
      "name": "tank",
      "length_m": 20, "width_m": 10, "depth_m": 5, "baffling_factor": 0.5,
      "least_flow_m3h": 20,
      "sensors": {
        "flow": "FT-1", "level": "LT-1", "temperature": "TT-1", "ph": "PH-1", "residual": "CL-1"
      }
    }
  ]
}
