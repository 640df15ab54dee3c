# Island Airfield Lighting

A TCP server that plays a runway's lighting regulators and lamps for a tower panel.
