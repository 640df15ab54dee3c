
2198213288 2021 8 2 1651
