{"id":"06647d691a7c682aa431e11c76d86ec1","broadcaster":"06647d691a1ea80b0db6e9346873138f","file_name":"report.csv","received_at":"2027-01-07T16:34:17.297Z","rows_read":1,"accepted":1,"rejected":0}