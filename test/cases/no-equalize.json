{
  "need": {"l_per_min": 50, "purity_percent": 92, "bar_gauge": 3.5},
  "site": {"air_bar": 0.99, "celsius": 30},
  "beds": {"litres": 350, "granules_kg": 225, "void_fraction": 0.6, "cells": 10},
  "granules": {
    "nitrogen": {"rate_per_second": 1.6, "uptake": [{"bar": 0.5, "mol_per_kg": 0.33}, {"bar": 1, "mol_per_kg": 0.59}, {"bar": 3, "mol_per_kg": 1.3}, {"bar": 7, "mol_per_kg": 1.98}]},
    "oxygen": {"rate_per_second": 1.1, "uptake": [{"bar": 1, "mol_per_kg": 0.115}, {"bar": 3, "mol_per_kg": 0.32}, {"bar": 7, "mol_per_kg": 0.66}]},
    "argon": {"rate_per_second": 2, "uptake": [{"bar": 1, "mol_per_kg": 0.108}, {"bar": 3, "mol_per_kg": 0.3}, {"bar": 7, "mol_per_kg": 0.62}]}
  },
  "compressor": {"free_air_l_per_min": 19000.0, "max_bar_gauge": 6.7},
  "valves": {"product_kv": 10.0, "purge_kv": 4.1, "equalize_kv": 49.0, "vent_kv": 24.0},
  "receiver": {"litres": 750.0},
  "controller": {
    "tick_seconds": 0.5,
    "timing": {"vent": 89, "purge": 21, "equalize": 0},
    "search": {"shortest": {"vent": 10, "purge": 0, "equalize": 0}, "longest": {"vent": 240, "purge": 240, "equalize": 60}}
  },
  "aging": {"capacity_loss_percent_per_year": 3, "rate_loss_percent_per_year": 2, "years": []}
}
