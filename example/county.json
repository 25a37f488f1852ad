{
  "salt_cutoff": 15,
  "streamside_limit": 150,
  "sand_rate": 500,
  "salt_per_gallon": 2.29,
  "chart": [
    { "weather": "dry", "treatment": "none" },

    { "weather": "frost", "from": 35, "treatment": "none" },
    { "weather": "frost", "treatment": "brine", "rate": 40 },

    { "weather": "light snow", "from": 33, "treatment": "plow" },
    { "weather": "light snow", "from": 25, "treatment": "salt", "rate": 100 },
    { "weather": "light snow", "treatment": "salt", "rate": 200 },

    { "weather": "heavy snow", "from": 33, "treatment": "plow" },
    { "weather": "heavy snow", "from": 25, "treatment": "salt", "rate": 175 },
    { "weather": "heavy snow", "from": 10, "treatment": "salt", "rate": 250 },
    { "weather": "heavy snow", "treatment": "plow" }
  ]
}
