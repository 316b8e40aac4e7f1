# Tile Patterns That Close

An HTTP service that publishes a workshop's mosaic patterns after checking that their pieces fit.
