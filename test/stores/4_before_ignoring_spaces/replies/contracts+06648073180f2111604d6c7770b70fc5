{"id":"06648073180f2111604d6c7770b70fc5","file_name":"terms.csv","uploaded_by":"m0664807317058071dce757d719938d7b","uploaded_at":"2027-01-07T20:11:49.812Z","licensee":"0664807317960832cf57aefb05e77e19","licensee_history":[{"licensee":"0664807317960832cf57aefb05e77e19","named_by":"m0664807317058071dce757d719938d7b","named_at":"2027-01-07T20:11:49.812Z"}],"grants":[{"contract":"06648073180f2111604d6c7770b70fc5","line":2,"title":"Spider Man","territories":["FR"],"media":["tv"],"start":"2027-01-01","end":"2028-01-01","exclusive":true,"licensee":"0664807317960832cf57aefb05e77e19"}]}