# One Way Fleet Rental
An HTTP service for one-way vehicle rentals, as SPEC.md describes.
