{"id":"0664807318bee83633b73b877fb149f8","file_name":"terms.csv","uploaded_by":"m0664807317058071dce757d719938d7b","uploaded_at":"2027-01-07T20:11:49.857Z","licensee":"0664807317960832cf57aefb05e77e19","licensee_history":[{"licensee":"0664807317960832cf57aefb05e77e19","named_by":"m0664807317058071dce757d719938d7b","named_at":"2027-01-07T20:11:49.857Z"}],"grants":[{"contract":"0664807318bee83633b73b877fb149f8","line":2,"title":"Night Train","territories":["New Zealand","NewZealand"],"media":["pay tv"],"start":"2027-01-01","end":"2028-01-01","exclusive":true,"licensee":"0664807317960832cf57aefb05e77e19"}]}