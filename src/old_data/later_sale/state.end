
696996893 4557 16 2 2226
