{
  "need": {"l_per_min": 146.4, "purity_percent": 90, "bar_gauge": 4.2},
  "site": {"air_bar": 0.74, "celsius": 18},
  "beds": {"litres": 175, "granules_kg": 117, "void_fraction": 0.48, "cells": 8},
  "granules": {
    "nitrogen": {"rate_per_second": 1.14, "uptake": [{"bar": 0.5, "mol_per_kg": 0.254}, {"bar": 1, "mol_per_kg": 0.454}, {"bar": 3, "mol_per_kg": 1.0}, {"bar": 7, "mol_per_kg": 1.52}]},
    "oxygen": {"rate_per_second": 1.9, "uptake": [{"bar": 1, "mol_per_kg": 0.115}, {"bar": 3, "mol_per_kg": 0.32}, {"bar": 7, "mol_per_kg": 0.66}]},
    "argon": {"rate_per_second": 1.69, "uptake": [{"bar": 1, "mol_per_kg": 0.102}, {"bar": 3, "mol_per_kg": 0.282}, {"bar": 7, "mol_per_kg": 0.583}]}
  },
  "compressor": {"free_air_l_per_min": 6210, "max_bar_gauge": 7},
  "valves": {"product_kv": 14.1, "purge_kv": 1.71, "equalize_kv": 11, "vent_kv": 31.8},
  "receiver": {"litres": 224},
  "controller": {
    "tick_seconds": 0.001,
    "timing": {"vent": 27500, "purge": 4500, "equalize": 6000},
    "search": {"shortest": {"vent": 5000, "purge": 0, "equalize": 0}, "longest": {"vent": 60000, "purge": 40000, "equalize": 10000}}
  },
  "aging": {"capacity_loss_percent_per_year": 3, "rate_loss_percent_per_year": 2, "years": []}
}
