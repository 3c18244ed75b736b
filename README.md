# traptally
A Stet package that aggregates insect trap sheets and computes rarefied richness curves.
