ion,mass,charge
Ca,40.078,2
Mg,24.305,2
Na,22.990,1
K,39.098,1
Fe,55.845,2
HCO3,61.017,-1
SO4,96.06,-2
Cl,35.453,-1
