# Supplier Review Triggers

An HTTP service that brings a bank's supplier reviews due, according to what depends on each supplier.
