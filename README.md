# Register Price Catch Up
A TCP price feed that brings each store register up to date. SPEC.md describes it.
