{"id":"06647e1050ce60c4a00e8e6479231328","broadcaster":"06647e104febd00dda14ce77419b4afa","file_name":"report.csv","received_at":"2027-01-07T17:21:02.652Z","rows_read":1,"accepted":1,"rejected":0}