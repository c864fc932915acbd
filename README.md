# inequality
A Stet package that measures how unevenly something is spread, with Lorenz curves and the Gini and Theil indexes.
