section,source,date,act
1 § 1,,2000-01-01,An Act
1 § 2,vacated,2000-01-01,
