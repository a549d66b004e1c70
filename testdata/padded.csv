section, "source" , date,	"act"
1 § 1, "2 § 2" , 1960-01-01, "Laws 1960, ch. 7" 
 "2 § 2", "", "1950-01-01",	"Laws 1950, ch. 1"	
2 § 2, "vacated" , 1960-01-01, "Laws 1960"
