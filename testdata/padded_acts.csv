section,source,date,act
1 § 1, 2 § 2, 1960-01-01, "Laws 1960, ""Title A"" , ch. 7" 
1 § 1,2 § 2,1960-01-01,"Laws 1960, ""Title A"" , ch. 7"
2 § 2, , 1950-01-01, The "X" Act 
