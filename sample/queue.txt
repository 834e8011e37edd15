1. "H/C" may be a synonym of "Hurt/Comfort"
   together: 5 of 5 uses of "H/C", and 5 of 6 of "Hurt/Comfort"
   different authors: 5
   corrected chance: 6.4e-4
   stories with both: 101; 113; 137
   counterexamples with only "H/C": none
   counterexamples with only "Hurt/Comfort": 140

2. "Coffee Shop AU" may be narrower than "Alternate Universe"
   together: 6 of 7 uses of "Coffee Shop AU", and 6 of 10 of "Alternate Universe"
   different authors: 6
   corrected chance: 8.4e-3
   stories with both: 103; 119; 121
   counterexamples with only "Coffee Shop AU": 112
