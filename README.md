# coldcheck

Checks whether a refrigerated container's logger file shows the unbroken cold period that a shipment requires.
