section,source,date,act
1 § 1,,1900-01-01,First Act
1 § 2,,1910-01-01,Second Act
1 § 1,1 § 2,1950-01-01,Swap Act
1 § 2,1 § 1,1950-01-01,Swap Act
1 § 1,vacated,1950-01-01,Swap Act
1 § 2,vacated,1950-01-01,Swap Act
1 § 3,1 § 1,1970-01-01,Merger Act
1 § 3,1 § 2,1970-01-01,Merger Act
1 § 3,1 § 1,1940-01-01,Act of 1940
