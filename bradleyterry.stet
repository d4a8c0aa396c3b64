// Fits Bradley-Terry strengths to wins, losses and ties among items of any type.

pub module

part comparisons
