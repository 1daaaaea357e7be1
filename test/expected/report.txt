Trailer T-501: 1 pallet, 1 carton, 600 pieces
Trailer T-502: 1 pallet, 3 cartons, 540 pieces
At the dock: 1 pallet, 1 carton, 50 pieces

SHORTAGE: 20 pieces of LATCH from US didn't arrive, of 100 on invoice INV-7 line 3
ORIGIN MISMATCH: 24 pieces of HINGE from CN, where invoice INV-7 line 2 declares MX (trailer T-502, carton C3)
SURPLUS: 50 pieces of BOLT-M8 from MX, beyond invoice INV-7 (the dock, carton C5)
LEFT AT THE DOCK: pallet HOLD is on no trailer list, and holds 1 carton, 50 pieces
