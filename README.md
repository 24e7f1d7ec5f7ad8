# Conveyor Fabric Cutter
A TCP server that plays a conveyor cutting table, so that a pattern designer can check a cutting file before spoiling good cloth.
