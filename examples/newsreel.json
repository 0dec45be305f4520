{
  "film": {
    "gauge": "35mm",
    "length": { "metres": 300 },
    "thickness_mm": 0.14,
    "stiffness_n": 15000,
    "shrinkage_percent": 1.4,
    "max_tension_n": 3.5,
    "splices": [
      { "frame": 2210 },
      { "frame": 5400, "weak": { "max_fps": 4, "max_tension_n": 2.4 } },
      { "frame": 9050, "step_mm": 0.4 },
      { "frame": 13120, "weak": { "max_fps": 8, "max_tension_n": 2.6 } }
    ]
  },
  "scanner": {
    "max_fps": 48,
    "max_ramp_fps_per_s": 16,
    "emergency_stop_s": 0.3,
    "control_period_ms": 1,
    "gate_mm": 700,
    "supply": {
      "core_diameter_mm": 100,
      "inertia_kg_m2": 0.004,
      "max_torque_nm": 0.6,
      "max_rpm": 300,
      "lag_ms": 4,
      "friction_nm": 0.004,
      "runout_mm": 0.4
    },
    "takeup": {
      "core_diameter_mm": 100,
      "inertia_kg_m2": 0.004,
      "max_torque_nm": 0.6,
      "max_rpm": 300,
      "lag_ms": 4,
      "friction_nm": 0.004,
      "runout_mm": 0.1
    },
    "spans": [
      { "length_mm": 250 },
      { "length_mm": 150 },
      { "length_mm": 150 },
      { "length_mm": 300, "max_tension_n": 3 },
      { "length_mm": 250 }
    ],
    "rollers": [
      { "diameter_mm": 40, "inertia_g_cm2": 120, "drag_n": 0.03 },
      { "diameter_mm": 30, "inertia_g_cm2": 50, "drag_n": 0.02 },
      { "diameter_mm": 40, "inertia_g_cm2": 120, "drag_n": 0.03 },
      { "diameter_mm": 40, "inertia_g_cm2": 120, "drag_n": 0.03 }
    ],
    "arm": {
      "roller": 2,
      "tension_n": 1.8,
      "spring_n_per_m": 25,
      "damping_n_s_per_m": 1.5,
      "mass_g": 80,
      "travel_mm": 60
    }
  }
}
