{"broadcasters":[{"id":"0664807317960832cf57aefb05e77e19","name":"Arte"},{"id":"0664807317b9307dd344eef326f5cc22","name":"Arte"}]}