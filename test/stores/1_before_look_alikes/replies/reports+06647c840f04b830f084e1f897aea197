{"id":"06647c840f04b830f084e1f897aea197","broadcaster":"06647c840e9f28a3a17183f1440ca4bf","file_name":"report.csv","received_at":"2027-01-07T15:30:14.563Z","rows_read":3,"accepted":2,"rejected":1}