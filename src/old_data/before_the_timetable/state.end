
2677220864 16116 6 3 15213
