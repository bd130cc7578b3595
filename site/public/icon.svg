<svg xmlns="http://www.w3.org/2000/svg" viewBox="-52 -52 104 104"><polygon fill="#b966f0" points="50,0 30,14 30,36 12,32 -9,50 -21,25 -44,20 -34,3 -45,-21 -19,-27 -12,-45 6,-32 33,-39 31,-14"/></svg>
