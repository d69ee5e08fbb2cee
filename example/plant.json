{
  "time_zone": "America/Chicago",
  "stale_after_seconds": {
    "flow": 14400, "level": 14400, "temperature": 43200, "ph": 43200, "residual": 14400
  },
  "basins": [
    {
      "name": "contact tank",
      "length_m": 20, "width_m": 10, "depth_m": 5, "baffling_factor": 0.5,
      "least_flow_m3h": 20,
      "sensors": {
        "flow": "FT-1", "level": "LT-1", "temperature": "TT-1", "ph": "PH-1", "residual": "CL-1"
      }
    },
    {
      "name": "clearwell",
      "diameter_m": 20, "depth_m": 8, "baffling_factor": 0.3,
      "least_flow_m3h": 20,
      "sensors": {
        "flow": "FT-1", "level": "LT-2", "temperature": "TT-1", "ph": "PH-1", "residual": "CL-2"
      }
    }
  ]
}
