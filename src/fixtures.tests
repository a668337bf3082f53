// Inputs that the tests of several modules share.

// Each mass equals the size of the charge, so a concentration in mg/L is also the charge in meq/L.
pub const unit_ions = "ion,mass,charge\nCa,2,2\nMg,2,2\nNa,1,1\nHCO3,1,-1\nSO4,2,-2\nCl,1,-1\n"
