{
  "valid_until": "2031-01-01T00:00",
  "areas": ["ward-12", "ward-15"],
  "services": ["hiv-test", "vaccination", "xray"],
  "power_cuts": {
    "block-7": [{ "from": "2030-01-09T08:00", "until": "2030-01-09T10:30" }]
  },
  "clinics": [
    {
      "name": "Riverside Health Centre",
      "phone": "047 555 0100",
      "sites": [{
        "address": "12 Main Road",
        "travel_minutes": { "ward-12": 45, "ward-15": 70 },
        "power_block": "block-7",
        "needs_power": ["xray"],
        "sessions": [
          {
            "services": ["hiv-test", "vaccination"],
            "days": ["mon", "tue", "wed", "thu", "fri"],
            "opens": "07:00", "queue_cutoff": "14:00", "closes": "16:00"
          },
          { "services": ["xray"], "days": ["mon", "wed"], "opens": "08:00", "closes": "13:00" }
        ]
      }]
    },
    {
      "name": "Tshiṱavha Clinic",
      "closures": [{ "from": "2030-01-08T00:00", "until": "2030-01-10T00:00" }],
      "sites": [{
        "travel_minutes": { "ward-12": 15 },
        "needs_power": [],
        "sessions": [{
          "services": ["hiv-test", "vaccination"],
          "days": ["mon", "tue", "wed", "thu", "fri"],
          "opens": "08:00", "closes": "16:00"
        }]
      }]
    },
    {
      "name": "Mobile Clinic 2",
      "sites": [
        {
          "stop": "Hilltop School",
          "travel_minutes": { "ward-12": 20 },
          "needs_power": [],
          "sessions": [{
            "services": ["hiv-test", "vaccination"],
            "dates": ["2030-01-09", "2030-02-06"],
            "opens": "09:00", "closes": "11:00"
          }]
        },
        {
          "stop": "Valley Store",
          "travel_minutes": { "ward-12": 50, "ward-15": 10 },
          "needs_power": [],
          "sessions": [{
            "services": ["hiv-test", "vaccination"],
            "dates": ["2030-01-09", "2030-02-06"],
            "opens": "12:00", "closes": "14:00"
          }]
        }
      ]
    }
  ]
}
