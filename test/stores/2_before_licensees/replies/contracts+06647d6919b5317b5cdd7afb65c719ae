{"id":"06647d6919b5317b5cdd7afb65c719ae","file_name":"terms.csv","uploaded_by":"m06647d6909bf4003bfea248fb7c4e40a","uploaded_at":"2027-01-07T16:34:17.246Z","grants":[{"contract":"06647d6919b5317b5cdd7afb65c719ae","line":2,"title":"Night Train","territories":["FR"],"media":["tv"],"start":"2027-01-01","end":"2028-01-01","exclusive":true}]}