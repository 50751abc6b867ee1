{"id":"066480731868f83037f52d6ec206d772","file_name":"terms.csv","uploaded_by":"m0664807317058071dce757d719938d7b","uploaded_at":"2027-01-07T20:11:49.835Z","licensee":"0664807317b9307dd344eef326f5cc22","licensee_history":[{"licensee":"0664807317b9307dd344eef326f5cc22","named_by":"m0664807317058071dce757d719938d7b","named_at":"2027-01-07T20:11:49.835Z"}],"grants":[{"contract":"066480731868f83037f52d6ec206d772","line":2,"title":"SpiderMan","territories":["FR"],"media":["tv"],"start":"2027-01-01","end":"2028-01-01","exclusive":true,"licensee":"0664807317b9307dd344eef326f5cc22"}]}