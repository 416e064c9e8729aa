{
  "need": {"l_per_min": 30, "purity_percent": 88, "bar_gauge": 4.2},
  "site": {"air_bar": 0.99, "celsius": 30},
  "beds": {"litres": 350, "granules_kg": 225, "void_fraction": 0.6, "cells": 5},
  "granules": {
    "nitrogen": {"rate_per_second": 1.3, "uptake": [{"bar": 0.5, "mol_per_kg": 0.33}, {"bar": 1, "mol_per_kg": 0.59}, {"bar": 3, "mol_per_kg": 1.3}, {"bar": 7, "mol_per_kg": 1.98}]},
    "oxygen": {"rate_per_second": 2.6, "uptake": [{"bar": 1, "mol_per_kg": 0.115}, {"bar": 3, "mol_per_kg": 0.32}, {"bar": 7, "mol_per_kg": 0.66}]},
    "argon": {"rate_per_second": 2, "uptake": [{"bar": 1, "mol_per_kg": 0.108}, {"bar": 3, "mol_per_kg": 0.3}, {"bar": 7, "mol_per_kg": 0.62}]}
  },
  "compressor": {"free_air_l_per_min": 20000.0, "max_bar_gauge": 7.1},
  "valves": {"product_kv": 5.7, "purge_kv": 7.7, "equalize_kv": 43.0, "vent_kv": 85.0},
  "receiver": {"litres": 1700.0},
  "controller": {
    "tick_seconds": 0.5,
    "timing": {"vent": 30, "purge": 6, "equalize": 7},
    "search": {"shortest": {"vent": 10, "purge": 0, "equalize": 0}, "longest": {"vent": 400, "purge": 400, "equalize": 400}}
  },
  "aging": {"capacity_loss_percent_per_year": 3, "rate_loss_percent_per_year": 2, "years": []}
}
