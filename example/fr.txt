Thé prêt
Eau : 80°C
