name,limit
Maria,3
Tom,2
