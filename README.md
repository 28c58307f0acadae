# Confidential Maintenance Clashes

An HTTP service that compares rival carriers' sealed maintenance plans, and finds the nights when
their separate work would cut a shared customer off.
