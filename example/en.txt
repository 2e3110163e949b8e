Tea is ready
Water: 80°C
