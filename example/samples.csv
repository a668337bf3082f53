site,date,Ca,Mg,Na,K,Fe,HCO3,SO4,Cl
Adit,2025-03-12,110,116,25.1,7.85,119,1.28,971,22
Upstream,2025-03-12,34.1,5.06,9.57,1.95,<0.1,121,10.7,14.7
Weir,2025-03-12,66.7,50.5,16.3,4.39,49,71.2,406,17.2
Adit,2025-06-11,131,99.9,24.9,7.73,95.6,50.4,862,22.8
Weir,2025-06-11,62.9,30.5,13.2,3.53,26.4,105,246,15.5
Road bridge,2025-06-11,43.2,12.8,12.9,2.41,7.9,121,80,18.1
Adit,2025-09-10,153,85.5,25.2,7.93,74.6,103,782,23.5
Upstream,2025-09-10,37.8,5.13,8.22,1.94,<0.1,135,10.4,12.1
Weir,2025-09-10,57.4,18.6,11.3,2.96,12.9,126,218,14.1
Road bridge,2025-09-10,44.1,,11.6,2.27,3.99,129,49.4,15.6
Adit,2025-12-10,172,70,25.8,7.79,53.1,161,672,24
Weir,2025-12-10,54.3,12.3,9.48,2.61,5.9,144,84.3,12.3
Road bridge,2025-12-10,44.7,7.26,105,2.12,1.85,140,33,160
Adit,2026-03-11,191,54.9,25.5,7.84,33.4,219,593,25.5
Weir,2026-03-11,51,8.42,8.09,2.33,2.07,148,45.4,10.7
Road bridge,2026-03-11,44.8,6.07,42.2,2.07,0.658,150,20.8,62.4
Adit,2026-06-10,212,39.6,25.3,7.88,12.6,295,483,26.7
Upstream,2026-06-10,44.7,5.07,6.28,1.95,<0.1,150,10.3,8.47
Weir,2026-06-10,48.8,6.14,6.82,2.18,0.441,153,24.2,9.31
Road bridge,2026-06-10,45.8,5.32,9.88,1.98,0.167,150,14.5,14.5
