{"id":"06647c840e31c867fded01ef876ea058","file_name":"terms.csv","uploaded_by":"m06647c840d10b830a4a6a2e612d8e7f7","uploaded_at":"2027-01-07T15:30:14.509Z","grants":[{"contract":"06647c840e31c867fded01ef876ea058","line":2,"title":"Ocean’s Eleven","territories":["FR"],"media":["tv"],"start":"2027-01-01","end":"2028-01-01","exclusive":true}]}