{"id":"06647c840e6c60ac2cdc65d53a60adb3","file_name":"terms.csv","uploaded_by":"m06647c840d10b830a4a6a2e612d8e7f7","uploaded_at":"2027-01-07T15:30:14.524Z","grants":[{"contract":"06647c840e6c60ac2cdc65d53a60adb3","line":2,"title":"Işık","territories":["IT；DE","Côte d'Ivoire","Côte d’Ivoire"],"media":["tv，svod"],"start":"2027-01-01","end":"2028-01-01","exclusive":true}]}