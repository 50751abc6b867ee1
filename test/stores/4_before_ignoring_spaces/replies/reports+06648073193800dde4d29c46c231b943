{"id":"06648073193800dde4d29c46c231b943","broadcaster":"0664807317b9307dd344eef326f5cc22","file_name":"report.csv","received_at":"2027-01-07T20:11:49.888Z","rows_read":2,"accepted":1,"rejected":1}