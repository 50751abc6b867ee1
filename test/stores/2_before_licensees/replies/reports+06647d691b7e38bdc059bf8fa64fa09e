{"id":"06647d691b7e38bdc059bf8fa64fa09e","broadcaster":"06647d691b207864f1195eccf7b7f41d","file_name":"report.csv","received_at":"2027-01-07T16:34:17.363Z","rows_read":1,"accepted":1,"rejected":0}