.reading { display: flex; justify-content: space-between; }
