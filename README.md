# loudenough

Adjusts the power of transmitters that interfere with one another until each just meets its quality target, easing newcomers in and withdrawing those that can't fit.
