
3541861163 4578 27 2 1847
