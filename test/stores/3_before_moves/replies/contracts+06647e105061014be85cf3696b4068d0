{"id":"06647e105061014be85cf3696b4068d0","file_name":"terms.csv","uploaded_by":"m06647e104015204812e0ea2fb8133a32","uploaded_at":"2027-01-07T17:21:02.624Z","licensee":"06647e104febd00dda14ce77419b4afa","licensee_history":[{"licensee":"06647e104febd00dda14ce77419b4afa","named_by":"m06647e104015204812e0ea2fb8133a32","named_at":"2027-01-07T17:21:02.624Z"}],"grants":[{"contract":"06647e105061014be85cf3696b4068d0","line":2,"title":"Night Train","territories":["FR"],"media":["tv"],"start":"2027-01-01","end":"2027-07-01","exclusive":true,"licensee":"06647e104febd00dda14ce77419b4afa"},{"contract":"06647e105061014be85cf3696b4068d0","line":3,"title":"Dawn","territories":["FR"],"media":["tv"],"start":"2027-01-01","end":"2027-07-01","exclusive":true,"licensee":"06647e104febd00dda14ce77419b4afa"},{"contract":"06647e105061014be85cf3696b4068d0","line":4,"title":"Late","territories":["FR"],"media":["tv"],"start":"2027-01-01","end":"2027-07-01","exclusive":true,"licensee":"06647e104febd00dda14ce77419b4afa"}]}