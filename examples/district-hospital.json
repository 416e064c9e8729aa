{
  "need": {"l_per_min": 500, "purity_percent": 93, "bar_gauge": 4.2},
  "site": {"air_bar": 0.99, "celsius": 30},
  "beds": {"litres": 350, "granules_kg": 225, "void_fraction": 0.6, "cells": 12},
  "granules": {
    "nitrogen": {
      "rate_per_second": 1.2,
      "uptake": [
        {"bar": 0.5, "mol_per_kg": 0.33},
        {"bar": 1, "mol_per_kg": 0.59},
        {"bar": 3, "mol_per_kg": 1.3},
        {"bar": 7, "mol_per_kg": 1.98}
      ]
    },
    "oxygen": {
      "rate_per_second": 2,
      "uptake": [
        {"bar": 1, "mol_per_kg": 0.115},
        {"bar": 3, "mol_per_kg": 0.32},
        {"bar": 7, "mol_per_kg": 0.66}
      ]
    },
    "argon": {
      "rate_per_second": 2,
      "uptake": [
        {"bar": 1, "mol_per_kg": 0.108},
        {"bar": 3, "mol_per_kg": 0.3},
        {"bar": 7, "mol_per_kg": 0.62}
      ]
    }
  },
  "compressor": {"free_air_l_per_min": 9000, "max_bar_gauge": 6.5},
  "valves": {"product_kv": 6, "purge_kv": 2, "equalize_kv": 20, "vent_kv": 60},
  "receiver": {"litres": 1500},
  "controller": {
    "tick_seconds": 0.5,
    "timing": {"vent": 50, "purge": 40, "equalize": 8},
    "search": {
      "shortest": {"vent": 10, "purge": 0, "equalize": 0},
      "longest": {"vent": 120, "purge": 80, "equalize": 20}
    }
  },
  "aging": {
    "capacity_loss_percent_per_year": 3,
    "rate_loss_percent_per_year": 2,
    "years": [1, 3, 5, 10]
  }
}
