{
  "gains": {
    "supply_p": 76.3,
    "supply_i": 364,
    "takeup_p": 76.3,
    "takeup_i": 364,
    "arm_p": 4.77
  },
  "ramp_fps_per_s": 16,
  "segments": [
    {
      "first_frame": 1,
      "last_frame": 27,
      "from_fps": 0,
      "to_fps": 29
    },
    {
      "first_frame": 28,
      "last_frame": 29,
      "from_fps": 29,
      "to_fps": 29
    },
    {
      "first_frame": 30,
      "last_frame": 55,
      "from_fps": 29,
      "to_fps": 4
    },
    {
      "first_frame": 56,
      "last_frame": 125,
      "from_fps": 4,
      "to_fps": 4
    },
    {
      "first_frame": 126,
      "last_frame": 161,
      "from_fps": 4,
      "to_fps": 34
    },
    {
      "first_frame": 162,
      "last_frame": 163,
      "from_fps": 34,
      "to_fps": 34
    },
    {
      "first_frame": 164,
      "last_frame": 200,
      "from_fps": 34,
      "to_fps": 0
    }
  ]
}
