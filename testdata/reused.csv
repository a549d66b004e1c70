section,source,date,act
26 § 44F,,1981-08-13,Pub. L. 97-34
26 § 30,26 § 44F,1984-07-18,Pub. L. 98-369
26 § 44F,vacated,1984-07-18,Pub. L. 98-369
26 § 30(f),,1985-06-01,Act of 1985
26 § 41,26 § 30,1986-10-22,Pub. L. 99-514
26 § 30,vacated,1986-10-22,Pub. L. 99-514
26 § 30,,1992-10-24,Pub. L. 102-486
26 § 30(b),,1996-08-20,Pub. L. 104-188
