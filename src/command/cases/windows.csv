job,person,host,start,end
CHG-1,Alice,core,2027-01-04T22:00:00Z,2027-01-04T23:00:00Z
