
3402460085 19704 35 2 4964
