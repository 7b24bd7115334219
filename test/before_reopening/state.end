
2628289419 7676 20 2 3007
