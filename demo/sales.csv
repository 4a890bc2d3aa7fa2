lot,sold,price,year,hours,cab
L101,2026-01-20,23950,2020,2310,canopy
L102,2026-01-28,31150,2022,1040,canopy
L103,2026-01-31,25750,2020,2410,closed
L104,2026-02-09,22250,2020,2740,canopy
L105,2026-02-15,26100,2022,2500,canopy
L106,2026-02-21,22050,2020,2720,canopy
L107,2026-02-28,27300,2021,1460,canopy
L108,2026-03-13,25450,2020,1560,canopy
L109,2026-03-21,21750,2020,2700,canopy
L110,2026-03-31,29350,2022,2260,closed
L111,2026-04-08,26600,2021,2590,closed
L112,2026-04-13,29700,2022,1520,canopy
L113,2026-04-25,27800,2021,2440,closed
L114,2026-05-02,30250,2022,1080,canopy
L115,2026-05-13,30350,2021,1520,closed
L116,2026-05-16,33550,2022,1090,closed
L117,2026-05-24,30600,2022,1790,closed
L118,2026-05-28,25050,2021,2310,canopy
L119,2026-05-31,27500,2022,2690,closed
L120,2026-06-10,27250,2021,2080,closed
L121,2026-06-13,25800,2021,2000,canopy
L122,2026-06-19,27550,2021,1430,canopy
L123,2026-06-28,25300,2021,2370,canopy
L124,2026-07-05,26000,2020,2400,closed
L125,2026-07-14,26350,2021,2840,closed
L126,2026-07-19,24650,2020,1890,canopy
L127,2026-07-22,24400,2021,2600,canopy
L128,2026-07-31,30900,2022,1840,closed
L129,2026-08-05,26500,2022,2210,canopy
L130,2026-08-18,30950,2022,1900,closed
L131,2026-08-27,30400,2021,1360,closed
L132,2026-08-31,23000,2020,2420,canopy
L133,2026-09-04,24800,2021,2630,canopy
L134,2026-09-15,24050,2020,2230,canopy
L135,2026-09-19,24400,2020,2870,closed
L136,2026-09-27,31200,2022,1830,closed
L137,2026-10-01,24800,2020,2540,closed
L138,2026-10-06,26350,2020,2170,closed
L139,2026-10-16,30400,2022,1310,canopy
L140,2026-10-24,22300,2020,3060,canopy
