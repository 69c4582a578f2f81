# Sky Survey Data Rights

An HTTP service that decides which exposures and stacks each astronomer in a sky survey may use.
